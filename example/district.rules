other 0 fallow
crop 1 rice 2%
crop 2 cotton 2%
crop 3 soybean 5%
other 4 water
warning 9 pest

allow fallow -> rice cotton soybean
allow rice -> fallow cotton soybean
allow cotton -> fallow rice soybean
allow soybean -> fallow cotton

speck 8
