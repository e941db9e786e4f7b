# Biscuit is adopted through a partner site while the shelter is unreachable.
lifetime 14d
renewals 2
clock-error 1h
nodes shelter partner

link shelter partner
post shelter Biscuit
cut shelter partner
wait 3d
adopt partner Biscuit
wait 10d
renew shelter Biscuit  # The shelter hasn't heard.
show

link shelter partner
clock partner +1h      # A fast clock forgets as early as it can,
wait 14d1h
clock partner -1h      # and then jumps back as far as it can.
replay partner Biscuit listings
