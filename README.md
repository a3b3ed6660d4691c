# procession

Orders a ceremonial procession, parks its groups in side streets and times their departures.
