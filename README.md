# rewind

A Stet package that plans which states of a long forward computation to save, so that they can be
visited backward with limited storage and the least repeated work.
