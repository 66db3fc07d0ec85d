# Speech Contest Placings

An HTTP service for a speaking club. It turns judges' ranked ballots into placings by majority, and
builds a season table that decides who represents the club. It keeps its data in Postgres.
