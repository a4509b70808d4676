// The stroke that a pointer is painting on a lane.
