# ranking
A hand-arranged ranking in which several items may share a place.
