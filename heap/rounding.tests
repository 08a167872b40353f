const third = units_per_byte / 3

expect to_whole_bytes([third, 0, third, third]) == [1, 0, 0, 0]

// Division leaves a share just short of a whole number.
expect to_whole_bytes([3 * third, 3 * third]) == [1, 1]
