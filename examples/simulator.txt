# A training simulator, with a tick of one microsecond.
switch 20

subsystem instruments edf
  task attitude   cost 1800  period 16667  deadline 12000
  task airspeed   cost 900   period 20000
  task map        cost 9000  period 100000

subsystem motion rm
  task actuators  cost 350   period 2000
  task washout    cost 900   period 10000
  task buffet     cost 1200  period 25000  offset 500

subsystem sound dm period 1000..4000
  task mixer      cost 600   period 5333
  task warnings   cost 300   period 50000  deadline 4000
  task engines    cost 1500  period 21333
