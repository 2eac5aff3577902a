import ./interview { daily }

expect gap_of(2, :weeks) == gap_of(14, :days) and gap_of(1, :days) == 86_400_000_000
expect gap_of(-1, :days) is none and gap_of(Int.max_value(), :weeks) is none
expect daily.show_span(0) == "0 days" and daily.show_span(3_600_000_000) == "1 hour"
expect daily.show_span(5) == "less than a minute"
expect daily.show_span(86_400_000_000) == "1 day" and daily.show_span(135_000_000_000) == "1.5 days"
