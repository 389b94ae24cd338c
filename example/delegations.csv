at,member,scope,target,delegate
2024-01-10T09:00:00Z,bo,everything,,ann
2024-01-11T09:00:00Z,cy,everything,,bo
2024-01-12T09:00:00Z,dee,everything,,cy
2024-01-13T09:00:00Z,dee,topic,green,gus
2024-01-14T09:00:00Z,eli,everything,,fay
2024-01-15T09:00:00Z,fay,everything,,eli
2024-04-11T09:00:00Z,fay,proposal,fees,gus
2024-06-01T09:00:00Z,bo,everything,,
