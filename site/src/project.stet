// Everything that a person has entered about a well. The browser keeps it between visits.
import json { Json }
import ./arc { Sharpness }
import ./location { Location }
import ./reading { Distance }
import ./unit { Unit }

// A place where hot water enters the well. No two are at the same distance.
pub data Inflow { key distance: Distance, name: Text }
pub Inflow is Json

// A bend over this is sharp. Wells are usually steered at 2 to 4 degrees per 30 m.
pub type Limit = Sharpness where 1 <= it <= 20

pub data Project {
  text: Text = "",
  unit: Unit = :metres,
  limit: Limit = 5,
  inflows: List<Inflow> = [],
  location: Location = Location {},
}

pub Project is Json
