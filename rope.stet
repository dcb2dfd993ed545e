// A rope that wraps around moving scenery, for a game in C to call.
