# Saved Peak Queries

An HTTP service on Postgres that integrates chromatography traces, stores their peaks, and answers analysts' saved filters on them.
