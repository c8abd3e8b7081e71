booking,room,start,end,title,organizer,series,status,changed_at
sync-4,Elm,2027-01-04 09:00,2027-01-04 09:30,Launch sync,Dev,sync,confirmed,
sync-5,Elm,2027-01-05 09:00,2027-01-05 09:30,Launch sync,Dev,sync,confirmed,
sync-6,Elm,2027-01-06 09:00,2027-01-06 09:30,Launch sync,Dev,sync,canceled,
sync-7,Elm,2027-01-07 09:00,2027-01-07 09:30,Launch sync,Dev,sync,confirmed,
sync-8,Elm,2027-01-08 09:00,2027-01-08 09:30,Launch sync,Dev,sync,confirmed,
sync-11,Elm,2027-01-11 09:00,2027-01-11 09:30,Launch sync,Dev,sync,confirmed,
sync-12,Elm,2027-01-12 09:00,2027-01-12 09:30,Launch sync,Dev,sync,confirmed,
budget,Oak,2027-01-04 10:00,2027-01-04 11:00,Budget review,Ann,,confirmed,
design,Oak,2027-01-04 11:00,2027-01-04 12:00,Design critique,Bo,,confirmed,
board,Oak,2027-01-05 13:00,2027-01-05 14:00,Board prep,Ann,,confirmed,
hiring,Oak,2027-01-05 14:00,2027-01-05 14:45,Hiring panel,Bo,,confirmed,
vendor,Oak,2027-01-06 10:00,2027-01-06 10:30,Vendor call,Cy,,confirmed,2027-01-04 16:00
vendor,Elm,2027-01-06 10:00,2027-01-06 10:30,Vendor call,Cy,,confirmed,2027-01-06 09:40
retro,Oak,2027-01-08 10:00,2027-01-08 11:00,Retrospective,Cy,,confirmed,
