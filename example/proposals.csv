proposal,topic,closed_at,chain_limit,announced_at
park,green,2024-03-01T18:00:00Z,,
buses,transport,2024-04-01T18:00:00Z,2,2024-04-01T20:00:00Z
fees,,2024-05-01T18:00:00Z,2,2024-05-02T09:00:00Z
library,,,2,
