# A grid. A write needs one whole room, and an election needs a server from each room.
room east  = e1, e2, e3
room west  = w1, w2, w3
room annex = a1, a2, a3

round_trip east  east  = 400us
round_trip west  west  = 400us
round_trip annex annex = 400us
round_trip east  west  = 4ms
round_trip east  annex = 20ms
round_trip west  annex = 24ms

election = all(any(east), any(west), any(annex))
write    = any(all(east), all(west), all(annex))
