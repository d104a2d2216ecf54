# A made-up town, to try the editor on.
title: Riverton Buses

route: 1 Harbour Line
color: #d7263d
Harbour
Fish Market
Customs House
Old Bridge
Town Hall
Central Station
Museum
Park Gate
College Road
University

route: 2 Hospital Line
color: #1b6fd1
Westfield
Mill Lane
Brewery
Old Bridge
Town Hall
Central Station
Museum
Park Gate
Elm Avenue
Hospital
Eastwood

route: 3 Hill Line
color: #1f9d55
Observatory
High School
Reservoir
Cathedral
Town Hall
Central Station
Canal Street
Foundry
Stadium
Southgate

route: 4 Orchard Line
color: #f29f05
Orchard Park
Library
Market Square
Central Station
Canal Street
Foundry
Gasworks
Ferry Road
Harbour

route: 5 North Circle
color: #8e44ad
Cathedral
Art School
Market Square
Botanic Garden
Park Gate
Museum
Central Station
Town Hall
Cathedral

route: X1 Airport Express
color: #00a6b4
Harbour
skip: Fish Market
skip: Customs House
Old Bridge
skip: Town Hall
Central Station
skip: Museum
Park Gate
skip: Elm Avenue
Hospital
Business Park
Airport

route: 7 Southern Link
color: #8c5a2b
Foundry
Stadium
Allotments
Lido
Hospital
