# One Edition per Classroom

An HTTP service on Postgres that tracks a school district's textbooks by edition and wear, and
trades piles between schools so that each class can use a single edition.
