extensions .html
deny .ht*

map /         www      central
map /physics  physics  physics
map /history  history  history
  listing off
