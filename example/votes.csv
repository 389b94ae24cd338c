at,member,proposal,choice
2024-02-20T09:00:00Z,ann,park,yes
2024-02-21T09:00:00Z,gus,park,no
2024-03-20T09:00:00Z,ann,buses,no
2024-03-21T09:00:00Z,eli,buses,yes
2024-04-01T18:04:00Z,gus,buses,yes
2024-04-10T09:00:00Z,gus,fees,no
2024-04-20T09:00:00Z,ann,fees,no
2024-04-21T09:00:00Z,bo,fees,yes
2024-04-22T09:00:00Z,ann,fees,abstain
