The tide was out when we started, so we stood on the stones and studied the birds.
A heron stayed quite still. The terns never stopped.
