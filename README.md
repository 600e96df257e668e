# Tenant Database Migration Shepherd

An HTTP service that walks many customer databases through replacing a column, without downtime.
