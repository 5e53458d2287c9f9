# Earlier appointments

An HTTP service that moves citizens into earlier government appointments as cancellations appear.
