// One sale, from its auction to its settlement. Nothing here looks at another sale.
import json { Json }
import ./contract { Contract }

pub type Side = buyer | vendor
pub Side is Json

pub data Sale { contract: Contract }
