# A foster home's listings reach a mirror by two routes, one of which takes ten days.
nodes foster hub mirror
link foster hub 5m
link hub mirror 5m
link foster mirror 10d
clock mirror -40m

post foster Mochi
post foster Pepper
wait 1d
renew hub Pepper  # Only the foster home can.

crash hub
adopt foster Mochi
wait 2d
show              # The mirror hasn't heard yet.

restart hub
wait 8d
crash mirror
restart mirror
replay mirror Mochi listings
show

wait 20d
