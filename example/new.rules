extensions .html
deny .ht* *~

map /         www      central
map /physics  physics  physics
map /past     history  history
  listing off
