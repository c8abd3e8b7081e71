room,time,event
Elm,2027-01-04 08:00,heartbeat
Oak,2027-01-04 08:00,heartbeat
Elm,2027-01-04 09:01,motion
Elm,2027-01-04 09:03,motion
Elm,2027-01-04 09:05,motion
Elm,2027-01-04 09:07,motion
Elm,2027-01-04 09:09,motion
Elm,2027-01-04 09:11,motion
Elm,2027-01-04 09:13,motion
Elm,2027-01-04 09:15,motion
Elm,2027-01-04 09:17,motion
Elm,2027-01-04 09:19,motion
Elm,2027-01-04 09:21,motion
Elm,2027-01-04 09:23,motion
Elm,2027-01-04 09:25,motion
Elm,2027-01-04 09:27,motion
Oak,2027-01-04 09:58,motion
Elm,2027-01-04 10:00,heartbeat
Oak,2027-01-04 10:00,heartbeat
Oak,2027-01-04 10:00,motion
Oak,2027-01-04 10:02,motion
Oak,2027-01-04 10:04,motion
Oak,2027-01-04 10:06,motion
Oak,2027-01-04 10:08,motion
Oak,2027-01-04 10:10,motion
Oak,2027-01-04 10:12,motion
Oak,2027-01-04 10:14,motion
Oak,2027-01-04 10:16,motion
Oak,2027-01-04 10:18,motion
Oak,2027-01-04 10:20,motion
Oak,2027-01-04 10:22,motion
Oak,2027-01-04 10:24,motion
Oak,2027-01-04 10:26,motion
Oak,2027-01-04 10:28,motion
Oak,2027-01-04 10:30,motion
Oak,2027-01-04 10:32,motion
Oak,2027-01-04 10:34,motion
Oak,2027-01-04 10:36,motion
Oak,2027-01-04 10:38,motion
Oak,2027-01-04 10:40,motion
Oak,2027-01-04 10:42,motion
Oak,2027-01-04 10:44,motion
Oak,2027-01-04 10:46,motion
Oak,2027-01-04 10:48,motion
Oak,2027-01-04 10:50,motion
Oak,2027-01-04 10:52,motion
Oak,2027-01-04 10:54,motion
Oak,2027-01-04 10:56,motion
Oak,2027-01-04 10:58,motion
Oak,2027-01-04 11:00,motion
Oak,2027-01-04 11:02,motion
Oak,2027-01-04 11:04,motion
Oak,2027-01-04 11:06,motion
Oak,2027-01-04 11:08,motion
Oak,2027-01-04 11:10,motion
Oak,2027-01-04 11:12,motion
Oak,2027-01-04 11:13,motion
Oak,2027-01-04 11:16,motion
Oak,2027-01-04 11:18,motion
Oak,2027-01-04 11:20,motion
Oak,2027-01-04 11:22,motion
Oak,2027-01-04 11:24,motion
Oak,2027-01-04 11:26,motion
Oak,2027-01-04 11:28,motion
Oak,2027-01-04 11:30,motion
Oak,2027-01-04 11:32,motion
Oak,2027-01-04 11:34,motion
Oak,2027-01-04 11:36,motion
Oak,2027-01-04 11:38,motion
Oak,2027-01-04 11:40,motion
Oak,2027-01-04 11:42,motion
Oak,2027-01-04 11:44,motion
Oak,2027-01-04 11:46,motion
Oak,2027-01-04 11:48,motion
Oak,2027-01-04 11:50,motion
Oak,2027-01-04 11:52,motion
Oak,2027-01-04 11:54,motion
Oak,2027-01-04 11:56,motion
Oak,2027-01-04 11:58,motion
Oak,2027-01-04 11:59,motion
Elm,2027-01-04 12:00,heartbeat
Oak,2027-01-04 12:00,heartbeat
Elm,2027-01-04 14:00,heartbeat
Oak,2027-01-04 14:00,heartbeat
Elm,2027-01-04 16:00,heartbeat
Oak,2027-01-04 16:00,heartbeat
Elm,2027-01-04 18:00,heartbeat
Oak,2027-01-04 18:00,heartbeat
Elm,2027-01-04 20:00,heartbeat
Oak,2027-01-04 20:00,heartbeat
Elm,2027-01-04 22:00,heartbeat
Oak,2027-01-04 22:00,heartbeat
Elm,2027-01-05 00:00,heartbeat
Oak,2027-01-05 00:00,heartbeat
Elm,2027-01-05 02:00,heartbeat
Oak,2027-01-05 02:00,heartbeat
Elm,2027-01-05 04:00,heartbeat
Oak,2027-01-05 04:00,heartbeat
Elm,2027-01-05 06:00,heartbeat
Oak,2027-01-05 06:00,heartbeat
Elm,2027-01-05 08:00,heartbeat
Oak,2027-01-05 08:00,heartbeat
Elm,2027-01-05 09:04,motion
Elm,2027-01-05 10:00,heartbeat
Oak,2027-01-05 10:00,heartbeat
Elm,2027-01-05 12:00,heartbeat
Oak,2027-01-05 12:00,heartbeat
Oak,2027-01-05 13:00,motion
Oak,2027-01-05 13:02,motion
Oak,2027-01-05 13:04,motion
Oak,2027-01-05 13:06,motion
Oak,2027-01-05 13:08,motion
Oak,2027-01-05 13:10,motion
Oak,2027-01-05 13:12,motion
Oak,2027-01-05 13:14,motion
Oak,2027-01-05 13:16,motion
Oak,2027-01-05 13:18,motion
Oak,2027-01-05 13:20,motion
Oak,2027-01-05 13:22,motion
Oak,2027-01-05 13:24,motion
Oak,2027-01-05 13:26,motion
Oak,2027-01-05 13:28,motion
Oak,2027-01-05 13:30,motion
Oak,2027-01-05 13:32,motion
Oak,2027-01-05 13:34,motion
Oak,2027-01-05 13:36,motion
Oak,2027-01-05 13:38,motion
Oak,2027-01-05 13:40,motion
Oak,2027-01-05 13:42,motion
Oak,2027-01-05 13:44,motion
Oak,2027-01-05 13:46,motion
Oak,2027-01-05 13:48,motion
Oak,2027-01-05 13:50,motion
Oak,2027-01-05 13:52,motion
Oak,2027-01-05 13:54,motion
Oak,2027-01-05 13:56,motion
Oak,2027-01-05 13:58,motion
Elm,2027-01-05 14:00,heartbeat
Oak,2027-01-05 14:00,heartbeat
Oak,2027-01-05 14:00,motion
Oak,2027-01-05 14:02,motion
Oak,2027-01-05 14:04,motion
Elm,2027-01-05 14:06,motion
Oak,2027-01-05 14:06,motion
Elm,2027-01-05 14:08,motion
Oak,2027-01-05 14:08,motion
Elm,2027-01-05 14:10,motion
Oak,2027-01-05 14:10,motion
Elm,2027-01-05 14:12,motion
Oak,2027-01-05 14:12,motion
Elm,2027-01-05 14:14,motion
Oak,2027-01-05 14:14,motion
Elm,2027-01-05 14:16,motion
Oak,2027-01-05 14:16,motion
Elm,2027-01-05 14:18,motion
Oak,2027-01-05 14:18,motion
Oak,2027-01-05 14:19,motion
Elm,2027-01-05 14:20,motion
Elm,2027-01-05 14:22,motion
Elm,2027-01-05 14:24,motion
Elm,2027-01-05 14:26,motion
Elm,2027-01-05 14:28,motion
Elm,2027-01-05 14:30,motion
Elm,2027-01-05 14:32,motion
Elm,2027-01-05 14:34,motion
Elm,2027-01-05 14:36,motion
Elm,2027-01-05 14:38,motion
Elm,2027-01-05 14:40,motion
Elm,2027-01-05 14:42,motion
Elm,2027-01-05 14:44,motion
Elm,2027-01-05 16:00,heartbeat
Oak,2027-01-05 16:00,heartbeat
Elm,2027-01-05 18:00,heartbeat
Oak,2027-01-05 18:00,heartbeat
Elm,2027-01-05 20:00,heartbeat
Oak,2027-01-05 20:00,heartbeat
Elm,2027-01-05 22:00,heartbeat
Oak,2027-01-05 22:00,heartbeat
Elm,2027-01-06 00:00,heartbeat
Oak,2027-01-06 00:00,heartbeat
Elm,2027-01-06 02:00,heartbeat
Oak,2027-01-06 02:00,heartbeat
Elm,2027-01-06 04:00,heartbeat
Oak,2027-01-06 04:00,heartbeat
Elm,2027-01-06 06:00,heartbeat
Oak,2027-01-06 06:00,heartbeat
Elm,2027-01-06 08:00,heartbeat
Oak,2027-01-06 08:00,heartbeat
Elm,2027-01-06 10:00,heartbeat
Oak,2027-01-06 10:00,heartbeat
Elm,2027-01-06 10:02,motion
Elm,2027-01-06 10:04,motion
Elm,2027-01-06 10:06,motion
Elm,2027-01-06 10:08,motion
Elm,2027-01-06 10:10,motion
Elm,2027-01-06 10:12,motion
Elm,2027-01-06 10:14,motion
Elm,2027-01-06 10:16,motion
Elm,2027-01-06 10:18,motion
Elm,2027-01-06 10:20,motion
Elm,2027-01-06 10:22,motion
Elm,2027-01-06 10:24,motion
Elm,2027-01-06 10:26,motion
Elm,2027-01-06 12:00,heartbeat
Oak,2027-01-06 12:00,heartbeat
Elm,2027-01-06 14:00,heartbeat
Oak,2027-01-06 14:00,heartbeat
Elm,2027-01-06 16:00,heartbeat
Oak,2027-01-06 16:00,heartbeat
Elm,2027-01-06 18:00,heartbeat
Oak,2027-01-06 18:00,heartbeat
Elm,2027-01-06 20:00,heartbeat
Oak,2027-01-06 20:00,heartbeat
Elm,2027-01-06 22:00,heartbeat
Oak,2027-01-06 22:00,heartbeat
Elm,2027-01-07 00:00,heartbeat
Oak,2027-01-07 00:00,heartbeat
Elm,2027-01-07 02:00,heartbeat
Oak,2027-01-07 02:00,heartbeat
Elm,2027-01-07 04:00,heartbeat
Oak,2027-01-07 04:00,heartbeat
Elm,2027-01-07 06:00,heartbeat
Oak,2027-01-07 06:00,heartbeat
Elm,2027-01-07 08:00,heartbeat
Oak,2027-01-07 08:00,heartbeat
Elm,2027-01-07 10:00,heartbeat
Oak,2027-01-07 10:00,heartbeat
Elm,2027-01-07 12:00,heartbeat
Oak,2027-01-07 12:00,heartbeat
Elm,2027-01-07 14:00,heartbeat
Oak,2027-01-07 14:00,heartbeat
Oak,2027-01-07 15:10,motion
Oak,2027-01-07 15:12,motion
Oak,2027-01-07 15:14,motion
Oak,2027-01-07 15:16,motion
Oak,2027-01-07 15:18,motion
Oak,2027-01-07 15:20,motion
Oak,2027-01-07 15:22,motion
Oak,2027-01-07 15:24,motion
Oak,2027-01-07 15:26,motion
Oak,2027-01-07 15:28,motion
Oak,2027-01-07 15:30,motion
Oak,2027-01-07 15:32,motion
Oak,2027-01-07 15:34,motion
Elm,2027-01-07 16:00,heartbeat
Oak,2027-01-07 16:00,heartbeat
Elm,2027-01-07 18:00,heartbeat
Oak,2027-01-07 18:00,heartbeat
Elm,2027-01-07 20:00,heartbeat
Oak,2027-01-07 20:00,heartbeat
Elm,2027-01-07 22:00,heartbeat
Oak,2027-01-07 22:00,heartbeat
Elm,2027-01-08 00:00,heartbeat
Oak,2027-01-08 00:00,heartbeat
Elm,2027-01-08 02:00,heartbeat
Oak,2027-01-08 02:00,heartbeat
Elm,2027-01-08 04:00,heartbeat
Oak,2027-01-08 04:00,heartbeat
Elm,2027-01-08 06:00,heartbeat
Oak,2027-01-08 06:00,heartbeat
Elm,2027-01-08 08:00,heartbeat
Oak,2027-01-08 08:00,heartbeat
Oak,2027-01-08 08:40,offline
Elm,2027-01-08 10:00,heartbeat
Elm,2027-01-08 12:00,heartbeat
Oak,2027-01-08 12:15,online
Elm,2027-01-08 14:00,heartbeat
Oak,2027-01-08 14:00,heartbeat
Elm,2027-01-08 16:00,heartbeat
Oak,2027-01-08 16:00,heartbeat
Elm,2027-01-08 18:00,heartbeat
Oak,2027-01-08 18:00,heartbeat
