# Meeting Caption Cleanup

A library, for Go programs, that turns rolling WebVTT meeting captions into steady ones.
