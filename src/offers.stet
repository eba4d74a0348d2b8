// A team's offers of a place to people who are waiting for one.
