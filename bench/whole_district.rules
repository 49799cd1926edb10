other 0 fallow
crop 1 rice 2%
crop 2 cotton 2%
crop 3 soybean 2%
crop 4 wheat 2%
crop 5 maize 2%
crop 6 pulses 2%
crop 7 sugarcane 2%
crop 8 millet 2%
other 9 water
other 10 village
warning 11 pest
warning 12 blight
other 255 outside

allow fallow -> rice cotton soybean wheat maize pulses sugarcane millet
allow rice -> fallow soybean wheat maize pulses sugarcane millet
allow cotton -> fallow soybean wheat maize pulses sugarcane millet
allow soybean -> fallow rice cotton wheat maize pulses sugarcane millet
allow wheat -> fallow rice cotton soybean maize pulses sugarcane millet
allow maize -> fallow rice cotton soybean wheat pulses sugarcane millet
allow pulses -> fallow rice cotton soybean wheat maize sugarcane millet
allow sugarcane -> fallow rice cotton soybean wheat maize pulses millet
allow millet -> fallow rice cotton soybean wheat maize pulses sugarcane

speck 8
