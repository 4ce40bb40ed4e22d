// The page's state: the design, its history and the workshop's facts.
import storage
import ./rules/design { Design }
import ./rules/examples
import ./rules/review { Review }
import ./rules/workshop { Workshop }

live saved_design = storage.slot("design", examples.firebird)
live saved_workshop = storage.slot("workshop", Workshop {})

pub live design: Design = @saved_design.value
pub live workshop: Workshop = @saved_workshop.value
pub live review = Review(@design, @workshop)
