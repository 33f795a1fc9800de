# trail

Back, forward and last-edit navigation through documents that keep changing.
