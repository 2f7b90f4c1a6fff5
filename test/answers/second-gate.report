== Slots ==

Rig      Verdict   Count  Slots
sleeper  usable   1 of 2  A1
sleeper  trapped  1 of 2  A2
