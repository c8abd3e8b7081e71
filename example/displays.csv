room,time,event,device
Elm,2027-01-04 09:03,connect,dev-pc
Elm,2027-01-04 09:27,disconnect,dev-pc
Oak,2027-01-04 10:00,connect,ann-pc
Oak,2027-01-04 11:13,disconnect,ann-pc
Oak,2027-01-04 11:18,connect,bo-pc
Oak,2027-01-04 11:59,disconnect,bo-pc
Oak,2027-01-05 13:02,connect,ann-pc
Elm,2027-01-05 14:08,connect,bo-pc
Oak,2027-01-05 14:19,disconnect,ann-pc
Elm,2027-01-05 14:44,disconnect,bo-pc
