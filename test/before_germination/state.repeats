Gì'}t¤þïÎRÞ4vCô:ž%'ädµj´w®mÖD.ë