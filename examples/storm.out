Needed: 20 min of at least 5 shared satellites with 3 stations in different directions.
Arrival 2027-05-23T06:00:00Z, turnaround 2027-05-23T07:15:00Z.

05:30:00  Glacier (N): told to be recording by 06:00:00
05:30:00  Monastery (SW): told to be recording by 06:00:00
05:30:00  High Pass (E): told to be recording by 06:00:00
05:45:26  Climbers: their arrival is now 2027-05-23T06:12:00Z
05:45:26  Glacier (N): told to be recording by 06:12:00
05:45:26  Monastery (SW): told to be recording by 06:12:00
05:45:26  High Pass (E): told to be recording by 06:12:00
06:17:00  Glacier 4m00s, Monastery 4m00s, High Pass 1m00s, summit reported to 06:16:00
06:18:48  High Pass (E): has gone silent
06:18:48  Lake (SE): reserve told to switch on now
06:22:00  Glacier 7m00s, Monastery 8m00s, High Pass 1m00s, Lake 0m00s, summit reported to 06:21:00
06:24:28  Glacier (N): has gone silent
06:24:28  Moraine (N): reserve told to switch on now
06:27:00  Glacier 7m00s, Monastery 12m20s, High Pass 1m00s, Moraine 0m00s, Lake 3m11s, summit reported to 06:26:00
06:28:08  High Pass (E): can be counted on again
06:28:08  Moraine (N): told to switch off
06:32:00  Glacier 7m00s, Monastery 17m20s, High Pass 19m00s, Moraine 1m40s, Lake 8m11s, summit reported to 06:31:00
06:32:16  High Pass (E): told to switch off
06:35:25  Monastery (SW): told to switch off
06:37:00  Glacier 7m00s, Monastery 21m20s, High Pass 20m17s, Moraine 1m40s, Lake 12m11s, summit reported to 06:35:00
06:42:00  Glacier 7m00s, Monastery 22m21s, High Pass 20m17s, Moraine 1m40s, Lake 17m11s, summit reported to 06:40:00
06:43:57  TO THE CLIMBERS: enough is safely recorded. You can leave.
06:43:57  Glacier (N): told to switch off
06:43:57  Lake (SE): told to switch off
06:44:50  Climbers: confirmed, and on their way down
06:58:57  Glacier (N): never confirmed that it's off, and may hold more data

Success: 3 directions (E, SE, SW), with 3 needed.

Worth processing:
  Summit + Monastery (SW): 22m21s
    2027-05-23T06:12:00Z to 2027-05-23T06:20:00Z  8m00s
    2027-05-23T06:21:40Z to 2027-05-23T06:36:01Z  14m21s
  Summit + High Pass (E): 20m17s
    2027-05-23T06:12:00Z to 2027-05-23T06:32:17Z  20m17s
  Summit + Lake (SE): 21m09s
    2027-05-23T06:22:49Z to 2027-05-23T06:43:58Z  21m09s

Short of 20 min:
  Summit + Glacier (N): 7m00s
    2027-05-23T06:12:00Z to 2027-05-23T06:19:00Z  7m00s
  Summit + Moraine (N): 1m40s
    2027-05-23T06:26:29Z to 2027-05-23T06:28:09Z  1m40s

Battery used:
  Glacier (N): 12m30s
  Monastery (SW): 27m01s
  High Pass (E): 28m17s
  Moraine (N): 3m40s
  Lake (SE): 25m09s
