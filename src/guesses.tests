import ./conditions { Test }

fn blind_guess(test: Test) -> Int { for_set(value_sets.where_test_is(true, test)).of_rows(600) }

expect blind_guess(:compare(:equal, :int(1))) == 3 and blind_guess(:is_missing) == 3
expect blind_guess(:compare(:unequal, :int(1))) == 594
expect blind_guess(:compare(:less, :int(1))) == 200
expect blind_guess(:between(:int(2), :int(1))) == 0
