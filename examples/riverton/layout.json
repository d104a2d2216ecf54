{
  "pins": [
    {
      "stop": "Harbour",
      "x": -11,
      "y": 5
    },
    {
      "stop": "Old Bridge",
      "x": -6,
      "y": 0
    },
    {
      "stop": "Town Hall",
      "x": -4,
      "y": 0
    },
    {
      "stop": "Central Station",
      "x": 0,
      "y": 0
    },
    {
      "stop": "Park Gate",
      "x": 4,
      "y": 0
    },
    {
      "stop": "University",
      "x": 8,
      "y": -4
    },
    {
      "stop": "Westfield",
      "x": -12,
      "y": -2
    },
    {
      "stop": "Hospital",
      "x": 8,
      "y": 2
    },
    {
      "stop": "Eastwood",
      "x": 11,
      "y": 2
    },
    {
      "stop": "Observatory",
      "x": -10,
      "y": -7
    },
    {
      "stop": "Cathedral",
      "x": -4,
      "y": -4
    },
    {
      "stop": "Foundry",
      "x": 0,
      "y": 5
    },
    {
      "stop": "Stadium",
      "x": 2,
      "y": 5
    },
    {
      "stop": "Southgate",
      "x": 4,
      "y": 7
    },
    {
      "stop": "Orchard Park",
      "x": 0,
      "y": -7
    },
    {
      "stop": "Market Square",
      "x": 0,
      "y": -4
    },
    {
      "stop": "Airport",
      "x": 12,
      "y": 6
    }
  ],
  "bends": [],
  "streets": [
    {
      "from": {
        "x": -11,
        "y": 5
      },
      "to": {
        "x": -6,
        "y": 0
      },
      "is_diagonal_first": false,
      "minor_stops": [
        "Fish Market",
        "Customs House"
      ]
    },
    {
      "from": {
        "x": 0,
        "y": 0
      },
      "to": {
        "x": 4,
        "y": 0
      },
      "is_diagonal_first": false,
      "minor_stops": [
        "Museum"
      ]
    },
    {
      "from": {
        "x": 4,
        "y": 0
      },
      "to": {
        "x": 8,
        "y": -4
      },
      "is_diagonal_first": false,
      "minor_stops": [
        "College Road"
      ]
    },
    {
      "from": {
        "x": -12,
        "y": -2
      },
      "to": {
        "x": -6,
        "y": 0
      },
      "is_diagonal_first": true,
      "minor_stops": [
        "Mill Lane",
        "Brewery"
      ]
    },
    {
      "from": {
        "x": 4,
        "y": 0
      },
      "to": {
        "x": 8,
        "y": 2
      },
      "is_diagonal_first": false,
      "minor_stops": [
        "Elm Avenue"
      ]
    },
    {
      "from": {
        "x": -10,
        "y": -7
      },
      "to": {
        "x": -4,
        "y": -4
      },
      "is_diagonal_first": false,
      "minor_stops": [
        "High School",
        "Reservoir"
      ]
    },
    {
      "from": {
        "x": 0,
        "y": 0
      },
      "to": {
        "x": 0,
        "y": 5
      },
      "is_diagonal_first": false,
      "minor_stops": [
        "Canal Street"
      ]
    },
    {
      "from": {
        "x": 0,
        "y": -7
      },
      "to": {
        "x": 0,
        "y": -4
      },
      "is_diagonal_first": false,
      "minor_stops": [
        "Library"
      ]
    },
    {
      "from": {
        "x": 0,
        "y": 5
      },
      "to": {
        "x": -11,
        "y": 5
      },
      "is_diagonal_first": false,
      "minor_stops": [
        "Gasworks",
        "Ferry Road"
      ]
    },
    {
      "from": {
        "x": -4,
        "y": -4
      },
      "to": {
        "x": 0,
        "y": -4
      },
      "is_diagonal_first": false,
      "minor_stops": [
        "Art School"
      ]
    },
    {
      "from": {
        "x": 0,
        "y": -4
      },
      "to": {
        "x": 4,
        "y": 0
      },
      "is_diagonal_first": false,
      "minor_stops": [
        "Botanic Garden"
      ]
    },
    {
      "from": {
        "x": 8,
        "y": 2
      },
      "to": {
        "x": 12,
        "y": 6
      },
      "is_diagonal_first": false,
      "minor_stops": [
        "Business Park"
      ]
    },
    {
      "from": {
        "x": 2,
        "y": 5
      },
      "to": {
        "x": 8,
        "y": 2
      },
      "is_diagonal_first": false,
      "minor_stops": [
        "Allotments",
        "Lido"
      ]
    }
  ]
}
