member,joined_at,left_at
ann,2024-01-01T00:00:00Z,
bo,2024-01-01T00:00:00Z,
cy,2024-01-01T00:00:00Z,
dee,2024-01-01T00:00:00Z,
eli,2024-01-01T00:00:00Z,
fay,2024-01-01T00:00:00Z,
gus,2024-01-01T00:00:00Z,2024-04-15T00:00:00Z
