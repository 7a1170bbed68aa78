# Citizenship by Descent Screener

An HTTP service on Postgres that tests each line of a client's ancestry against dated rules.
