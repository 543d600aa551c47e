# Driver Log Certification Portal

An HTTP service on Postgres, where drivers certify their daily logs, and accept or reject the edits that office staff propose.
