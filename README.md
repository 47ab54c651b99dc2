# backlog
Estimates how long work has waited in a first-in, first-out queue, from running totals of arrivals and departures alone.
