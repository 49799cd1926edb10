// A priority queue for millions of items that share far fewer priorities. A heap of all the items
// would miss the cache at most of its levels, so here only the priorities are in a heap.

// Each priority in the heap has a bucket, which isn't empty.
pub type Buckets<T> { priorities: Heap<Int>, by_priority: Map<Int, List<T>> }

pub fn Buckets.new<T>() -> Buckets<T> { Buckets { priorities: Heap(), by_priority: Map() } }

fn is_higher(a: Int, b: Int) -> Bool { a > b }

pub fn Buckets.push(edit self, priority: Int, take item: T) {
  edit bucket = @by_priority.get_or_insert(priority, [])
  if bucket.is_empty() { @priorities.push(priority, is_higher) }
  bucket.push(item)
}

// Removes the newest item of the highest priority.
pub fn Buckets.pop(edit self) -> T? {
  priority: Int = try @priorities.peek()
  edit bucket = @by_priority.get(priority) else panic("each priority has a bucket")
  item = bucket.pop()
  if bucket.is_empty() {
    _ = @by_priority.swap_remove(priority)
    @priorities.pop(is_higher)
  }

  item
}
