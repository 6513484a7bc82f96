# Record Eligibility Certifier

An HTTP service on Postgres, with which a track meet's officials decide which marks can stand as records.
