{"exclusion":{"steps":["empty"]}}
