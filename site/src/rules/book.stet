// All that's kept about one of her own buildings.
import json { Json }
import ./building { Building }
import ./visit { Visit }

pub type Book {
  // Her buildings are listed in the order that she added them.
  pub readonly position: Int,
  pub readonly building: Building,
  pub visit: Visit,
}

pub Book is Json

pub fn Book.new(position: Int, take building: Building) -> Book {
  Book { position, building, visit: Visit() }
}
