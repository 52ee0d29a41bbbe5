import ./reading { Distance }

// A place where hot water enters the well. No two are at the same distance.
pub data Inflow { key distance: Distance, name: Text }
