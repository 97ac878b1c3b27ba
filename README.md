# capture
A bounded record of an endless stream that keeps its beginning, its end and the surroundings of
flagged items, all under their original positions.
