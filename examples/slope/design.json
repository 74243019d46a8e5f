{
  "water_depth": 1100,
  "parts": [
    {
      "kind": "float",
      "name": "Top float",
      "length": 1.2,
      "strength": 4000,
      "weight": -320,
      "top": "eye 16",
      "bottom": "eye 16"
    },
    {
      "kind": "instrument",
      "name": "Current profiler",
      "length": 1.5,
      "strength": 3500,
      "weight": 45,
      "top": "eye 16",
      "bottom": "eye 16"
    },
    {
      "kind": "rope",
      "name": "Wire rope",
      "length": 350,
      "strength": 2600,
      "weight": 45.5,
      "top": "eye 12",
      "bottom": "eye 12"
    },
    {
      "kind": "instrument",
      "name": "CTD logger",
      "length": 0.56,
      "strength": 2000,
      "weight": 3.1,
      "top": "eye 12",
      "bottom": "eye 12"
    },
    {
      "kind": "rope",
      "name": "Aramid rope",
      "length": 600,
      "strength": 3000,
      "weight": 14.4,
      "top": "eye 12",
      "bottom": "eye 12"
    },
    {
      "kind": "float",
      "name": "Backup floats",
      "length": 8,
      "strength": 4500,
      "weight": -190,
      "top": "eye 16",
      "bottom": "eye 16"
    },
    {
      "kind": "instrument",
      "name": "Sediment trap",
      "length": 1.64,
      "strength": 3000,
      "weight": 35,
      "top": "eye 16",
      "bottom": "eye 16"
    },
    {
      "kind": "release",
      "name": "Acoustic release",
      "length": 0.946,
      "strength": 5500,
      "weight": 28,
      "top": "eye 16",
      "bottom": "hook"
    },
    {
      "kind": "rope",
      "name": "Anchor chain",
      "length": 5,
      "strength": 5400,
      "weight": 16,
      "top": "eye 16",
      "bottom": "eye 16"
    },
    {
      "kind": "anchor",
      "name": "Railway wheels",
      "length": 0.8,
      "strength": 8000,
      "weight": 900,
      "top": "eye 16",
      "bottom": "seabed"
    }
  ],
  "connectors": [
    {
      "name": "Shackle 12",
      "length": 0.048,
      "strength": 2000,
      "weight": 0.3,
      "one_end": "eye 12",
      "other_end": "eye 12"
    },
    {
      "name": "Shackle 16",
      "length": 0.06,
      "strength": 3250,
      "weight": 0.55,
      "one_end": "eye 16",
      "other_end": "eye 16"
    },
    {
      "name": "Ring set 12 to 16",
      "length": 0.19,
      "strength": 2000,
      "weight": 1.3,
      "one_end": "eye 12",
      "other_end": "eye 16"
    },
    {
      "name": "Drop link",
      "length": 0.25,
      "strength": 5000,
      "weight": 1.8,
      "one_end": "hook",
      "other_end": "eye 16"
    }
  ]
}
