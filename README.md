# fixed
Fixed-point values whose formats carry a range and an error bound, so that each operation works out how many bits its result needs.
