# Forecast Accuracy Scoreboard

An HTTP service that keeps every issued furniture forecast and scores it against later sales.
