import ./samples { home, home_a, home_b }

expect has_own_labels([]) and has_own_labels([home_a, home_b])
expect not has_own_labels([home_a, home_b, home("A", 70)])
expect not has_own_labels([home("Main", 70)])
