# bulkwrite

A Stet package that turns many records into parameterized inserts, upserts and updates that stay within a database's parameter and size limits.
