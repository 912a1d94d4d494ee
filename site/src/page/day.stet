// The weather that the viewer has chosen.
import ../light/weather { Weather }

pub var weather = Weather(20.0, [(:tumbling, 5), (:plates, 3), (:columns, 3), (:parry, 1)])
