part of clearance
