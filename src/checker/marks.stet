// How the checker's modules point to a line of the log.
import records/events { Time }

// When something happened, and the number of the line that says so.
pub data Mark { at: Time, line: Int }

Mark is Ordered  // Marks at the same time go in the log's order.
