adore babe baby bare bath beau bed blush bride charm cheeky crush cuddle cupid cute dance darling
dear desire dreamy elope fancy fling flirt foxy hot hug hugs hunk kiss kissed lace lick licked lips
lover lovers lust marry moan muse naked nibble nude pants romance sappy sexy smooch snuggle spicy
steamy swoon tease thigh tickle undress wed wife wink woo yearn
