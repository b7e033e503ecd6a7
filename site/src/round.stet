// The visits on this round, which are saved in the browser after every step.
import json { Json }
import storage
import ./rules/building { Building }
import ./rules/visit { Visit }

data Saved { visits: Map<Text, Visit> = Map() }
Saved is Json

live saved = storage.slot("round", Saved {})

pub fn visit_to(building: Building) -> Visit { @saved.value.visits.get(building.id) else Visit() }
