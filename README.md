# rollout

Ramps the supply temperature setpoints of district heating substations to new targets, through
rate-limited gateways.
