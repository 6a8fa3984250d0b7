# Who Has That Issue

An HTTP service that queues article requests among partner libraries. SPEC.md is its brief.
