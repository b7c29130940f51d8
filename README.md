# midparse
Decides whether a fragment could appear somewhere inside a valid document, and recovers its complete inner structures and the constructs cut off at either edge.
