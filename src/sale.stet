// One sale, from its auction to its settlement. Nothing here looks at another sale.
import ./contract { Contract }

pub data Sale { contract: Contract }
