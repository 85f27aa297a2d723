# A region of twelve districts, with their workloads in visits a month:
#
#   ann: hills 30     mill 25      bo: harbor 40   docks 35
#   ann: farms 15     market 45    bo: bridge 20   airport 30
#   cy:  lakes 10     campus 20    cy: oldtown 25  beach 5
load
district hills   ann 30
district mill    ann 25 hills
district harbor  bo  40 mill
district docks   bo  35 harbor
district farms   ann 15 hills
district market  ann 45 mill farms
district bridge  bo  20 harbor market
district airport bo  30 docks bridge
district lakes   cy  10 farms
district campus  cy  20 market lakes
district oldtown cy  25 bridge campus
district beach   cy  5  airport oldtown

customer winery     hills   52000
customer sawmill    mill    18500.50
customer ferries    harbor  64000
customer mart-quay  harbor  21000 mart
customer mart-pier  docks   19000 mart
customer dairy      farms   9000
customer bakery     market  12000
customer butcher    market  15500
customer garage     bridge  7250.25
customer airline    airport 88000
customer boatyard   lakes   6000
customer university campus  47000
customer hotel      oldtown 23000
customer surf-shop  beach   3000
pin winery
end
