# Shared insurance placement chart

An HTTP service where brokers edit one chart of insurers' shares across the layers of a large risk.
