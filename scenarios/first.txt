nodes shelter partner
link shelter partner 1h      # Messages take an hour.
post shelter Rex
wait 3d
adopt shelter Rex
wait 1d
show
wait 11d
replay partner Rex listings  # An old copy of the listing turns up.
