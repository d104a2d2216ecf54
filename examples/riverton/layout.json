{
  "pins": [
    {
      "stop": "Harbour",
      "x": -11,
      "y": 5
    },
    {
      "stop": "Old Bridge",
      "x": -6,
      "y": 0
    },
    {
      "stop": "Town Hall",
      "x": -4,
      "y": 0
    },
    {
      "stop": "Central Station",
      "x": 0,
      "y": 0
    },
    {
      "stop": "Park Gate",
      "x": 4,
      "y": 0
    },
    {
      "stop": "University",
      "x": 8,
      "y": -4
    },
    {
      "stop": "Westfield",
      "x": -12,
      "y": -2
    },
    {
      "stop": "Hospital",
      "x": 8,
      "y": 2
    },
    {
      "stop": "Eastwood",
      "x": 11,
      "y": 2
    },
    {
      "stop": "Observatory",
      "x": -10,
      "y": -7
    },
    {
      "stop": "Cathedral",
      "x": -4,
      "y": -4
    },
    {
      "stop": "Foundry",
      "x": 0,
      "y": 5
    },
    {
      "stop": "Stadium",
      "x": 2,
      "y": 5
    },
    {
      "stop": "Southgate",
      "x": 4,
      "y": 7
    },
    {
      "stop": "Orchard Park",
      "x": 0,
      "y": -7
    },
    {
      "stop": "Market Square",
      "x": 0,
      "y": -4
    },
    {
      "stop": "Airport",
      "x": 12,
      "y": 6
    }
  ],
  "bends": []
}
