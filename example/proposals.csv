proposal,topic,closed_at,chain_limit
park,green,2024-03-01T18:00:00Z,
buses,transport,2024-04-01T18:00:00Z,2
fees,,2024-05-01T18:00:00Z,2
library,,,2
